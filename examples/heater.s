; Takes three temperatures. It turns the heater on after a cold one and off otherwise, and reports
; each over the radio. Device 1 is the thermometer, 2 the heater and 3 the radio.
        set r2, 3
sample: read r0, 1
        set r1, 0
        cmpi r0, 270
        jnc switch      ; it's 270 kelvin or more
        set r1, 1
switch: write r1, 2
        call send
        addi r2, 65535  ; subtracts 1
        jnz sample
        set r0, 0       ; a zero ends the report
        call send
        halt

send:   read r3, 3      ; waits until the radio isn't busy
        cmpi r3, 0
        jnz send
        write r0, 3
        ret
