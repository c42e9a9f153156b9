expect marked([]) == [] and marked([false, true, true, false, true]) == [1, 2, 4]
