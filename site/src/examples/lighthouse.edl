TITLE: The Last Lighthouse, scene 12
FCM: NON-DROP FRAME

001  D001   V    C     06:41:12:08 06:41:17:22 01:00:00:00 01:00:05:14
* FROM CLIP NAME: Aerial, the rock at dawn
002  A001   B    C     09:14:22:10 09:14:26:15 01:00:05:14 01:00:09:19
* FROM CLIP NAME: 12A-3 Mara climbs the stairs
003  B001   B    C     09:52:03:17 09:52:06:12 01:00:09:19 01:00:12:14
* FROM CLIP NAME: 12B-1 Her hand on the rail
004  A001   B    C     09:14:25:02 09:14:28:18 01:00:12:14 01:00:16:06
* FROM CLIP NAME: 12A-3 Mara climbs the stairs
005  A002   B    C     11:06:40:21 11:06:45:16 01:00:16:20 01:00:21:15
* FROM CLIP NAME: 12C-5 The lamp room
006  B001   B    C     09:52:31:04 09:52:33:14 01:00:21:15 01:00:24:01
* FROM CLIP NAME: 12D-2 Tomas turns
007  A002   B    C     11:06:49:13 11:06:53:13 01:00:24:01 01:00:27:22
* FROM CLIP NAME: 12C-5 The lamp room
008  B001   B    C     09:52:32:12 09:52:35:19 01:00:27:22 01:00:31:05
* FROM CLIP NAME: 12D-2 Tomas turns
009  A002   V    C     11:07:18:06 11:07:24:06 01:00:30:20 01:00:33:20
M2   A002   048.0      11:07:18:06
* FROM CLIP NAME: 12E-1 The lens begins to spin
010  A002   V    C     11:07:24:06 11:07:24:06 01:00:33:20 01:00:33:20
010  D001   V    D 036 06:41:30:19 06:41:36:14 01:00:33:20 01:00:39:15
* TO CLIP NAME: Aerial, the beam over the water
011  MUSIC  A2   C     00:00:04:00 00:00:43:15 01:00:00:00 01:00:39:15
* FROM CLIP NAME: Keeper's theme
