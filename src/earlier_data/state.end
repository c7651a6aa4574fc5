
1643829106 15260 20 2 5059
