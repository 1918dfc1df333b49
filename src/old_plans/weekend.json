{"stet_version":2,"kiln":{"height":680,"shelf_width":520,"shelf_depth":460,"shelf_thickness":15,"posts":[50,75,100,125,150,200,250,300],"post_width":25,"headroom":15,"gap":10,"firing_days":2,"glazing_days":2},"pieces":[[1,{"piece":{"name":"Mug","student":"Ana","width":120,"depth":90,"height":95,"bisque":{"low":950,"high":1060},"clay_limit":1280,"glaze":{"low":1220,"high":1260},"handed_in":"2027-01-01","due":"2027-01-29"},"bisque":{"firing":1,"shelf":0},"glaze":{"firing":2,"shelf":0}}],[2,{"piece":{"name":"Bowl","student":"Ben","width":160,"depth":160,"height":70,"bisque":{"low":950,"high":1060},"clay_limit":1280,"glaze":{"low":1220,"high":1260},"handed_in":"2027-01-01","due":"2027-01-29"},"bisque":{"firing":3,"shelf":0}}],[3,{"piece":{"name":"Jug","student":"Ben","width":120,"depth":120,"height":200,"bisque":{"low":950,"high":1060},"clay_limit":1280,"glaze":{"low":1220,"high":1260},"handed_in":"2027-01-01","due":"2027-01-29","bisqued_on":"2027-01-07"}}]],"firings":[[1,{"kind":"bisque","temperature":1000,"date":"2027-01-01","is_fired":true,"days_taken":2}],[2,{"kind":"glaze","temperature":1240,"date":"2027-01-09","is_fired":false}],[3,{"kind":"bisque","temperature":1000,"date":"2027-01-14","is_fired":false}]],"last_piece":3,"last_firing":3}
