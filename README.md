# Headcount grid

An HTTP service where planners edit both the cells and the totals of one staffing grid.
