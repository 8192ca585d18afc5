A day with a power cut (# sound, . silence, ? missed, x recycled):
          00:00             06:00             12:00             18:00
tower     xxxxxxxxxxxxxxxxxxxxxxxxxx#####xxxxxxxxxxxxxxxx#############???#########
ground    xxxxxxxxxxxxxxxxxxxxxxxxxx#####xxxxxxxxxxxxxxxxxxxxxx#######???#########
apron     xxxxxxxxxxxxxxxxxxxxxxxxxx#####xxxxxxxxxxxxxxxxxxxxxx#######???###......
emergency .......??..................###..............................???.........

Missed time:
tower     20:00 to 21:00
ground    20:00 to 21:00
apron     20:00 to 21:00
emergency 02:20 to 03:00, 20:00 to 21:00

The bird strike, from 09:00 to 10:00:
tower     25 calls, and at 09:30: 20 bytes of sound
ground    16 calls, and at 09:30: 20 bytes of sound
apron     20 calls, and at 09:30: silence
emergency 32 calls, and at 09:30: silence
