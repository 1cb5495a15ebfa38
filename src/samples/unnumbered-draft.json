{"edit_count":2,"layers":{"common":{"zorvex":{"limits":{"unit":"mg/h","hard_min":1.000000,"warn_min":2.000000,"warn_max":8.000000,"hard_max":10.000000},"author":{"uid":61001,"name":"ann"}}},"wards":{"nicu":{}}},"pending":{"nicu":{"proposal":{"ward":"nicu","edit_number":2,"contents":"b3b264c03e5c6fb81129d42194f5ecd5ff3b3798f9f95c2be049f6bf58b2b1f4","editors":[{"uid":61001,"name":"ann"}]},"approvals":[{"person":{"uid":61002,"name":"bob"},"at":"2027-01-08T01:06:03.536539Z","contents":"b3b264c03e5c6fb81129d42194f5ecd5ff3b3798f9f95c2be049f6bf58b2b1f4"},{"person":{"uid":61003,"name":"cy"},"at":"2027-01-08T01:06:03.538183Z","contents":"b3b264c03e5c6fb81129d42194f5ecd5ff3b3798f9f95c2be049f6bf58b2b1f4"}]}}}