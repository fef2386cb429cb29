; Tells the ground why it started, and then stores each word that the ground sends. Device 3 is the
; radio and 5 the receiver.
start:  write r0, 3     ; 0 after a reset, or else the fault's number
        onfault start
listen: read r1, 5      ; the address
        read r2, 5
        store r2, r1    ; faults if the address is 1024 or more
        jmp listen
