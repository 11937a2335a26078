# Each icon is `icon NAME WIDTH`, and then its SVG path data.

icon heart 24
M12 6.5 C14 2.5 22 2.5 22 9 C22 14 16 17.5 12 21.5 C8 17.5 2 14 2 9 C2 2.5 10 2.5 12 6.5 Z

icon stairs 24
M2 22 v-4 h4 v-4 h4 v-4 h4 v-4 h4 v-4 h4 V22 Z

icon ring 24
M12 2 c5.5 0 10 4.5 10 10 s-4.5 10 -10 10 s-10 -4.5 -10 -10 s4.5 -10 10 -10 z
M12 5 c-3.9 0 -7 3.1 -7 7 s3.1 7 7 7 s7 -3.1 7 -7 s-3.1 -7 -7 -7 z

icon tag 24
M3 3 H12 L21 12 L12 21 L3 12 V3.03 Z
M7 7 v3 h.04 v-3 z  # This slot is too thin for the default grid.
