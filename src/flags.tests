expect marked([]) == [] and marked([false, true, true, false, true]) == [1, 2, 4]
expect without([true, true, false, true], [3, 2, 0, 3]) == [false, true, false, false]
