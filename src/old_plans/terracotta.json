{"kiln":{"height":680,"shelf_width":520,"shelf_depth":460,"shelf_thickness":15,"posts":[50,75,100,125,150,200,250,300],"post_width":25,"headroom":15,"gap":10,"firing_days":2,"glazing_days":2},"pieces":[[1,{"piece":{"name":"Pot","student":"Ana","width":120,"depth":90,"height":80,"bisque":{"low":950,"high":1060},"clay_limit":1100,"glaze":{"low":1220,"high":1260},"handed_in":"2027-01-08","due":"2027-01-29"},"bisque":{"firing":1,"shelf":0}}]],"firings":[[1,{"kind":"bisque","temperature":1000,"date":"2027-01-08","is_fired":false}]],"last_piece":1,"last_firing":1}
