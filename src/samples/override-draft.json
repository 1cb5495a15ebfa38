{"edit_count":3,"layers":{"common":{"zorvex":{"limits":{"unit":"mg/h","hard_min":1.000000,"warn_min":2.000000,"warn_max":8.000000,"hard_max":10.000000},"author":{"uid":61001,"name":"ann"},"edit_number":1}},"wards":{"nicu":{"zorvex":{"limits":{"unit":"mg/h","hard_min":1.000000,"warn_min":2.000000,"warn_max":8.000000,"hard_max":10.000000},"author":{"uid":61004,"name":"dee"},"edit_number":3}}}},"pending":{"nicu":{"proposal":{"ward":"nicu","edit_number":2,"contents":"b3b264c03e5c6fb81129d42194f5ecd5ff3b3798f9f95c2be049f6bf58b2b1f4","editors":[{"uid":61001,"name":"ann"},{"uid":61004,"name":"dee"}]},"approvals":[{"person":{"uid":61002,"name":"bob"},"at":"2027-01-08T08:43:47.126010Z","contents":"b3b264c03e5c6fb81129d42194f5ecd5ff3b3798f9f95c2be049f6bf58b2b1f4"},{"person":{"uid":61003,"name":"cy"},"at":"2027-01-08T08:43:47.127771Z","contents":"b3b264c03e5c6fb81129d42194f5ecd5ff3b3798f9f95c2be049f6bf58b2b1f4"}]}},"copied_authors":{}}