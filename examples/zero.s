; A mistake to avoid. The handler means to turn the burn wire, device 6, off. But r0 holds the
; fault's number and not zero, so it turns the wire on.
        onfault safe
        read r1, 5
        load r2, r1     ; faults if the reading is 1024 or more
        jmp wait
wait:   jz 0
safe:   write r0, 6     ; this needs `set r0, 0` before it
        halt
