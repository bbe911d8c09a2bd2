license_id|holder|status|expires
L1|Valley TV|active|2030-06-30
L2|Ridge Taxis|active|
L3|Lake Mobile|active|2029-01-01
L4|Old Paging|expired|2019-12-31
