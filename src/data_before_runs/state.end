
2988536738 17541 46 2 4876
