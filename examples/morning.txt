shift 06:00-12:00
max-work 2h
min-break 20m
handover 5m

position LC                # local control
position GC                # ground control
position CD 06:30-12:00    # clearance delivery
max-time LC 90m

traffic 06:00-07:00 LC 6  GC 5  CD 3
traffic 07:00-09:30 LC 34 GC 30 CD 18
traffic 09:30-12:00 LC 18 GC 14 CD 8
combine GC CD below 25
combine LC GC CD below 15

controller Ana LC GC CD
controller Ben LC GC CD
controller Cy  GC CD
controller Dee LC GC
controller Tim
duty Dee 07:00-12:00

practice Ben LC 2h
instructor Ana GC
training Tim GC 90m
