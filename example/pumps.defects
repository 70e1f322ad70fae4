# Wiring mistakes
swap PUMP_FWD PUMP_REV
open FAN
bridge LAMP_RUN LAMP_FAULT
invert X3:4

# Nuisances, which aren't wiring faults
slow STAR 150
flicker X3:3 10
