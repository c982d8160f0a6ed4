# A storm over old-town.txt. Times are in seconds.
at 2 bolt 3
at 6.5 from 1400,850 flashes 3 thunder 0.2 on Mill chimney rod
