{"kiln":{"height":680,"shelf_width":520,"shelf_depth":460,"shelf_thickness":15,"posts":[50,75,100,125,150,200,250,300],"post_width":25,"headroom":15,"gap":10,"firing_days":2,"glazing_days":2},"pieces":[[1,{"piece":{"name":"Mug","student":"Ana","width":120,"depth":90,"height":95,"bisque":{"low":950,"high":1060},"clay_limit":1280,"glaze":{"low":1220,"high":1260},"handed_in":"2026-12-19","due":"2027-01-04"},"bisque":{"firing":1,"shelf":0},"glaze":{"firing":2,"shelf":0}}]],"firings":[[1,{"kind":"bisque","temperature":1000,"date":"2026-12-27","is_fired":true}],[2,{"kind":"glaze","temperature":1240,"date":"2027-01-02","is_fired":true}]],"last_piece":1,"last_firing":2}
