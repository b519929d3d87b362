# Duckling Order Planner

A hatchery order form that works backward from a delivery date to the eggs, trays and machine space
needed.
