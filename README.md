# astray

Hardens a program for a small satellite's processor, so that a jump corrupted by radiation is likely
to be noticed.
