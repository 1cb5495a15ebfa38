{"edit_count":1,"layers":{"common":{"zorvex":{"limits":{"unit":"mg/h","hard_min":1.000000,"warn_min":2.000000,"warn_max":8.000000,"hard_max":1000.000000},"author":{"uid":61004,"name":"dee"},"edit_number":1}},"wards":{}},"pending":{},"copied_authors":{}}