const groups = Groups([1, 0, 1, 2, 0])

expect groups.sizes == [2, 2, 1]
expect groups.totals([1.0, 10.0, 3.0, 7.0, 20.0]) == [30.0, 4.0, 7.0]
expect groups.departures([1.0, 10.0, 3.0, 7.0, 20.0]) == [-1.0, -5.0, 1.0, 0.0, 5.0]
expect groups.uniform_in([8, 5, 9, 7, 5]) == [0, 2]
expect groups.reordered([3, 0, 2, 1, 4]) == Groups([2, 1, 1, 0, 0])
