# writeonce

An array whose cells are each filled a single time, in any order, and which tells waiting readers
when the cells they need are complete.
