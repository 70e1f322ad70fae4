output,input,current_ma,settle_ms,never_with
PUMP_FWD,X1:1,180,40,PUMP_REV
PUMP_REV,X1:2,180,40,
STAR,X1:3,180,40,DELTA
DELTA,X1:4,180,40,
VALVE_OPEN,X2:1,120,15,VALVE_CLOSE
VALVE_CLOSE,X2:2,120,15,
FAN,X2:3,90,15,
HEATER,X2:4,900,60,
LAMP_RUN,X3:1,30,10,
LAMP_FAULT,X3:2,30,10,
HORN,X3:3,60,10,
DOOR_LOCK,X3:4,150,25,
