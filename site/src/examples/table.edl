# Reel  Source in    Source out   Record in    Record out
A001    10:00:00:00  10:00:04:14  01:00:00:00  01:00:04:14
B001    14:20:05:12  14:20:08:17  01:00:04:14  01:00:07:19
A001    10:00:03:00  10:00:06:23  01:00:07:19  01:00:11:18
B001    14:20:30:18  14:20:33:10  01:00:11:18  01:00:14:10
A001    10:00:20:07  10:00:25:21  01:00:14:10  01:00:20:00
