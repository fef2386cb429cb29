import ./assembler { assemble }

test "device writes come first, then endings, then loops without a write, and then the rest" {
  code = assemble("""
           set r0, 1     ; 0
    wait:  read r1, 0    ; 1
           jz wait       ; 2
    send:  write r0, 1   ; 3
           write r1, 1   ; 4
           jc done       ; 5
           shr r1        ; 6
           jnz send      ; 7
    done:  write r0, 2   ; 8
           halt          ; 9
    """)
  expect wishlist(code, blocks.split(code))
    == Wishlist { addresses: [3, 8, 4, 9, 2, 0, 7], required: 2 }
}

test "a loop of several blocks is checked first at its backward jump" {
  code = assemble("jz 2\nshr r0\njc 4\njmp 0\nhalt")
  expect wishlist(code, blocks.split(code)) == Wishlist { addresses: [4, 3, 0, 1, 2], required: 0 }
}

test "arming an earlier handler doesn't close a loop" {
  code = assemble("jz 2\nonfault 0\njc 2\nhalt")
  expect wishlist(code, blocks.split(code)) == Wishlist { addresses: [3, 2, 0, 1], required: 0 }
}
