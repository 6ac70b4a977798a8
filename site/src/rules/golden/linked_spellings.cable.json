{"details":{"name":"SC-1","project":"","near_end":"","far_end":"","instruments":""},"schedule":{"wires":[{"label":"1","circuit":"","near":{"row":"A","number":1},"far":{"row":"B","number":1}},{"label":"2","circuit":"","near":{"row":"A","number":2},"far":{"row":"B","number":2}},{"label":"3","circuit":"","near":{"row":"A","number":3},"far":{"row":"B","number":3}}],"shared":[]},"first_limits":{"length":500,"ohms_per_km":20.00,"tolerance":10,"allowance":0.20,"least_insulation":100.00,"test_volts":500},"entries":[{"stamp":{"by":"Ben Okafro","at":"2027-01-08T09:30:00.000Z"},"event":{"test":{"wire":0,"reading":{"found":[{"row":"B","number":1}],"resistance":10.00,"to_ground":{"megohms":900.00,"is_off_scale":false},"to_wires":{"megohms":800.00,"is_off_scale":false}}}},"note":""},{"stamp":{"by":"Ana Ruiz","at":"2027-01-08T09:30:00.000Z"},"event":{"test":{"wire":1,"reading":{"found":[],"to_ground":{"megohms":900.00,"is_off_scale":false},"to_wires":{"megohms":800.00,"is_off_scale":false}}}},"note":""},{"stamp":{"by":"Ana Ruiz","at":"2027-01-08T09:30:00.000Z"},"event":{"test":{"wire":2,"reading":{"found":[{"row":"B","number":3}],"resistance":10.00,"to_ground":{"megohms":900.00,"is_off_scale":false},"to_wires":{"megohms":800.00,"is_off_scale":false}}}},"note":""},{"stamp":{"by":"Cy Tran","at":"2027-01-08T09:30:00.000Z"},"event":{"respelling":{"wrong":"Ben Okafro","right":"Ben Okafor"}},"note":"Typo"},{"stamp":{"by":"Ben Okafor","at":"2027-01-08T09:30:00.000Z"},"event":{"repair":{"worked_on":[1],"reopened":[1]}},"note":"Remade the joint"},{"stamp":{"by":"Ben Okafro","at":"2027-01-08T09:30:00.000Z"},"event":{"test":{"wire":1,"reading":{"found":[{"row":"B","number":2}],"resistance":10.00,"to_ground":{"megohms":900.00,"is_off_scale":false},"to_wires":{"megohms":800.00,"is_off_scale":false}}}},"note":""},{"stamp":{"by":"Ben Okafro","at":"2027-01-08T09:30:00.000Z"},"event":"sign_off","note":""}],"is_practice":false}