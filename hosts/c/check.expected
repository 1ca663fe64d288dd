no time to travel at 121
