; Waits for a command, and burns through the cord that holds the antenna. Device 4 is a switch that
; says that the antenna is out, 5 the receiver and 6 the burn wire.
start:  onfault safe
        read r0, 5
        cmpi r0, 165
        jnz start
        set r0, 1
        write r0, 6     ; wire on
burn:   read r0, 4
        cmpi r0, 0
        jz burn
        set r0, 0
        write r0, 6     ; wire off
        halt

safe:   set r0, 0       ; this does no harm, whenever it runs
        write r0, 6
        jmp start       ; which arms the handler again
