# Tuesday on the track
6 x 400m at 3:45 recovery 90s
