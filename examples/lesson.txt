# Three arrivals at a hotel that's already full.
five guests
an endless bus
endlessly many buses

follow guest 1 as Ada
follow arrival 3 bus 1,000,000 seat 10^9 as Georg
trace room 2026 as David
