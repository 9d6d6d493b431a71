TITLE: Harbour Coffee, 20 second spot
FCM: NON-DROP FRAME

001  A014   V    C     07:12:09:20 07:12:12:07 10:00:00:00 10:00:02:12
* FROM CLIP NAME: Shutters go up
002  B009   V    C     07:48:51:11 07:48:53:02 10:00:02:12 10:00:04:03
* FROM CLIP NAME: Beans pour
003  B009   V    C     07:49:02:22 07:49:04:10 10:00:04:03 10:00:05:16
* FROM CLIP NAME: Grinder
004  A014   V    C     07:12:40:16 07:12:43:12 10:00:05:16 10:00:08:12
* FROM CLIP NAME: First customer
005  A015   V    C     08:30:14:03 08:30:15:24 10:00:08:12 10:00:10:08
* FROM CLIP NAME: Milk swirls
006  B009   V    C     07:48:52:05 07:48:53:14 10:00:10:08 10:00:11:17
* FROM CLIP NAME: Beans pour
007  A015   V    C     08:30:33:24 08:30:37:17 10:00:11:17 10:00:15:10
* FROM CLIP NAME: The first sip
008  A014   V    C     07:12:58:18 07:13:03:08 10:00:15:10 10:00:20:00
* FROM CLIP NAME: Shop front and logo
009  MIX    AA   C     00:00:00:00 00:00:20:00 10:00:00:00 10:00:20:00
* FROM CLIP NAME: Final mix
