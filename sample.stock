# A made-up shelf, to go with sample.catalog.
G-10:2
P-110
C-5:6
