
372847901 16078 28 2 9093
