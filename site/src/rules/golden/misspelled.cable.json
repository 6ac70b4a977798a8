{"details":{"name":"SC-1","project":"","near_end":"","far_end":"","instruments":""},"schedule":{"wires":[{"label":"1","circuit":"","near":{"row":"A","number":1},"far":{"row":"B","number":1}},{"label":"2","circuit":"","near":{"row":"A","number":2},"far":{"row":"B","number":2}},{"label":"3","circuit":"","near":{"row":"A","number":3},"far":{"row":"B","number":3}}],"shared":[]},"first_limits":{"length":500,"ohms_per_km":20.00,"tolerance":10,"allowance":0.20,"least_insulation":100.00,"test_volts":500},"entries":[{"stamp":{"by":"Ana Riuz","at":"2027-03-01T09:00:00.000252Z"},"event":{"test":{"wire":0,"reading":{"found":[{"row":"B","number":1}],"resistance":10.00,"to_ground":{"megohms":999.00,"is_off_scale":true},"to_wires":{"megohms":999.00,"is_off_scale":true}}}},"note":""},{"stamp":{"by":"Ana Riuz","at":"2027-03-01T09:00:00.000252Z"},"event":{"test":{"wire":1,"reading":{"found":[{"row":"B","number":2}],"resistance":10.00,"to_ground":{"megohms":999.00,"is_off_scale":true},"to_wires":{"megohms":999.00,"is_off_scale":true}}}},"note":""},{"stamp":{"by":"Ana Riuz","at":"2027-03-01T09:00:00.000252Z"},"event":{"test":{"wire":2,"reading":{"found":[{"row":"B","number":3}],"resistance":10.00,"to_ground":{"megohms":999.00,"is_off_scale":true},"to_wires":{"megohms":999.00,"is_off_scale":true}}}},"note":""}],"is_practice":false}