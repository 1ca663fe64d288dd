book 09:00-10:30  no conflict
drag 05:00-09:00  missing travel buffer at 08:40
drag 08:00-12:00  overlap at 09:00
drag 10:40-14:40  missing travel buffer at 10:40
drag 21:00-25:00  invalid: not inside the day
drag 10:45-14:45  no conflict
size 10:45-13:45  too short for a half day at 10:45
size 10:45-15:45  daily cap exceeded at 15:15
size 10:45-15:15  no conflict
book 10:45-15:15  no conflict
