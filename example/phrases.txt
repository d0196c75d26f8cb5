pantograph arc
line voltage dip
door sensor timeout
sensor timeout
door reopened
