{"kiln":{"height":680,"shelf_width":520,"shelf_depth":460,"shelf_thickness":15,"posts":[50,75,100,125,150,200,250,300],"post_width":25,"headroom":15,"gap":10,"firing_days":2,"glazing_days":2},"pieces":[[1,{"piece":{"name":"A","student":"Ana","width":220,"depth":220,"height":600,"bisque":{"low":950,"high":1060},"clay_limit":1280,"glaze":{"low":1220,"high":1260},"handed_in":"2027-01-08","due":"2027-01-29"},"bisque":{"firing":1,"shelf":0}}],[2,{"piece":{"name":"B","student":"Ana","width":520,"depth":210,"height":600,"bisque":{"low":950,"high":1060},"clay_limit":1280,"glaze":{"low":1220,"high":1260},"handed_in":"2027-01-08","due":"2027-01-29"},"bisque":{"firing":1,"shelf":0}}],[3,{"piece":{"name":"C","student":"Ana","width":220,"depth":220,"height":600,"bisque":{"low":950,"high":1060},"clay_limit":1280,"glaze":{"low":1220,"high":1260},"handed_in":"2027-01-08","due":"2027-01-29"},"bisque":{"firing":1,"shelf":0}}]],"firings":[[1,{"kind":"bisque","temperature":1000,"date":"2027-01-08","is_fired":false}]],"last_piece":3,"last_firing":1}
