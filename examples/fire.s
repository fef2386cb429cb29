; Turns a burn wire on and off again if the command is 165. Device 5 is the receiver and 6 the wire.
        read r0, 5
        cmpi r0, 165
        jnz done
        set r1, 1
        write r1, 6     ; wire on
        set r1, 0
        write r1, 6     ; wire off
done:   halt
