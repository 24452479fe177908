Returns are free for 30 days.
