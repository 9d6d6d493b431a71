TITLE: Evening news, river rescue
FCM: DROP FRAME

001  CAM1   B    C     15:19:54;12 15:20:02;23 01:00:40;00 01:00:48;11
* FROM CLIP NAME: Crews reach the bank
002  CAM2   B    C     15:32:07;20 15:32:14;06 01:00:48;11 01:00:54;27
* FROM CLIP NAME: The boat goes in
003  CAM1   B    C     15:20:56;15 15:21:06;00 01:00:54;27 01:01:04;12
* FROM CLIP NAME: Fire chief
004  CAM2   B    C     15:33:00;00 15:33:05;00 01:01:04;12 01:01:09;10
* FROM CLIP NAME: Line thrown
005  CAM1   B    C     15:21:02;10 15:21:10;02 01:01:09;10 01:01:17;02
* FROM CLIP NAME: Fire chief
006  CAM2   B    C     15:33:55;08 15:34:05;15 01:01:17;02 01:01:27;07
* FROM CLIP NAME: Safe ashore
