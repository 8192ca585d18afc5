After a day and a power cut (# sound, . silence, x recycled):
          00:00             06:00             12:00             18:00
tower     xxxxxxxxxxxxxxxxxxxxxxxxxx#####xxxxxxxxxxxxxxxx#########################
ground    xxxxxxxxxxxxxxxxxxxxxxxxxx#####xxxxxxxxxxxxxxxxxxxxxxxxxxxx#############
apron     xxxxxxxxxxxxxxxxxxxxxxxxxx#####xxxxxxxxxxxxxxxxxxxxxxxxxxxx#######......
emergency ...........................###..........................................

The bird strike, from 09:00 to 10:00:
tower     25 calls, and at 09:30: 20 bytes of sound
ground    16 calls, and at 09:30: 20 bytes of sound
apron     20 calls, and at 09:30: silence
emergency 32 calls, and at 09:30: silence
