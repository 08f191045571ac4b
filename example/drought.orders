# Sorted into dry-summer.schedule, these forbid the flushing in polder.rules for 48 days.
2027-07-15 suspend flush
2027-09-01 resume flush
