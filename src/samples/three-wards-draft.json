{"edit_count":6,"layers":{"common":{"ambrel":{"limits":{"unit":"mL/h","hard_min":0.000000,"warn_min":5.000000,"warn_max":50.000000,"hard_max":100.000000},"author":{"uid":61001,"name":"ann"},"edit_number":1},"zorvex":{"limits":{"unit":"mg/h","hard_min":1.000000,"warn_min":2.000000,"warn_max":8.000000,"hard_max":10.000000},"author":{"uid":61001,"name":"ann"},"edit_number":1}},"wards":{"nicu":{"zorvex":{"limits":{"unit":"mg/h","hard_min":1.000000,"warn_min":2.000000,"warn_max":80.000000,"hard_max":100.000000},"author":{"uid":61004,"name":"dee"},"edit_number":5}},"icu":{"ambrel":{"limits":{"unit":"mL/h","hard_min":0.000000,"warn_min":5.000000,"warn_max":50.000000,"hard_max":100.000000},"author":{"uid":61005,"name":"eve"},"edit_number":6}},"er":{}}},"pending":{"nicu":{"proposal":{"ward":"nicu","edit_number":5,"contents":"786d7cb7a0974f63c05ffe1ec26db63ca994178fadbf0b3b637545957a958015","editors":[{"uid":61001,"name":"ann"},{"uid":61004,"name":"dee"}]},"approvals":[]},"icu":{"proposal":{"ward":"icu","edit_number":3,"contents":"317a983498a83887038408314fb79cb3d7078b0bce2028fc04c5d003b2beee25","editors":[{"uid":61001,"name":"ann"},{"uid":61005,"name":"eve"}]},"approvals":[]},"er":{"proposal":{"ward":"er","edit_number":4,"contents":"317a983498a83887038408314fb79cb3d7078b0bce2028fc04c5d003b2beee25","editors":[{"uid":61001,"name":"ann"}]},"approvals":[]}}}