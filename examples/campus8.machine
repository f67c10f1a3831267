# An 8-bit processor with three registers, an index mode and a stack. An instruction is one word,
# and may be followed by a number or an address. A name that ends in _i takes a number, _m the
# word at an address, _b register b, and _x the word at an address plus x.

memory 256 8

register pc 8
register sp 8
register mar 8    # the memory's address
register ir 6     # the opcode
register a 8
register b 8
register x 8
register t 8      # the ALU's second operand
register zero 1
register carry 1

bus left 8
bus right 8
bus alu 9         # the top bit is the carry, or the borrow
wire result 8 = alu
bus data 8

signal pc_out: data = pc
signal sp_out: data = sp
signal a_out: data = a
signal b_out: data = b
signal x_out: data = x
signal t_out: data = t
signal mem_out: data = memory[mar]
signal alu_out: data = result

signal pc_in: pc = data
signal mar_in: mar = data
signal mar_index: mar = data + x
signal ir_in: ir = data
signal a_in: a = data
signal b_in: b = data
signal x_in: x = data
signal t_in: t = data
signal mem_in: memory[mar] = data
signal show: print data

signal left_a: left = a
signal left_b: left = b
signal left_x: left = x
signal right_b: right = b
signal right_t: right = t
signal right_one: right = 1

signal add: alu = left + right
signal adc: alu = left + right + carry
signal sub: alu = left - right
signal and: alu = left & right
signal or: alu = left | right
signal xor: alu = left ^ right
signal shl: alu = left << 1
signal shr: alu = left >> 1
signal zero_in: zero = result == 0
signal carry_in: carry = alu >> 8

signal pc_inc: pc = pc + 1
signal sp_inc: sp = sp + 1
signal sp_dec: sp = sp - 1
signal stop: halt

dispatch ir else hlt

fetch:
  pc_out mar_in pc_inc
  mem_out ir_in
  -> dispatch

instruction hlt 0x00: stop -> fetch
instruction nop 0x01: -> fetch
instruction out 0x02: a_out show -> fetch

# Loads, stores and moves
instruction lda_i 0x03:
  pc_out mar_in pc_inc
  mem_out a_in -> fetch
instruction lda_m 0x04:
  pc_out mar_in pc_inc
  mem_out mar_in
  mem_out a_in -> fetch
instruction sta_m 0x05:
  pc_out mar_in pc_inc
  mem_out mar_in
  a_out mem_in -> fetch
instruction ldb_i 0x06:
  pc_out mar_in pc_inc
  mem_out b_in -> fetch
instruction ldb_m 0x07:
  pc_out mar_in pc_inc
  mem_out mar_in
  mem_out b_in -> fetch
instruction stb_m 0x08:
  pc_out mar_in pc_inc
  mem_out mar_in
  b_out mem_in -> fetch
instruction ldx_i 0x09:
  pc_out mar_in pc_inc
  mem_out x_in -> fetch
instruction ldx_m 0x0a:
  pc_out mar_in pc_inc
  mem_out mar_in
  mem_out x_in -> fetch
instruction stx_m 0x0b:
  pc_out mar_in pc_inc
  mem_out mar_in
  x_out mem_in -> fetch
instruction lda_x 0x0c:
  pc_out mar_in pc_inc
  mem_out mar_index
  mem_out a_in -> fetch
instruction sta_x 0x0d:
  pc_out mar_in pc_inc
  mem_out mar_index
  a_out mem_in -> fetch
instruction ldb_x 0x0e:
  pc_out mar_in pc_inc
  mem_out mar_index
  mem_out b_in -> fetch
instruction stb_x 0x0f:
  pc_out mar_in pc_inc
  mem_out mar_index
  b_out mem_in -> fetch
instruction a_to_b 0x10: a_out b_in -> fetch
instruction a_to_x 0x11: a_out x_in -> fetch
instruction b_to_a 0x12: b_out a_in -> fetch
instruction x_to_a 0x13: x_out a_in -> fetch

# Arithmetic and logic
instruction add_i 0x14:
  pc_out mar_in pc_inc
  mem_out t_in
  left_a right_t add alu_out a_in zero_in carry_in -> fetch
instruction add_m 0x15:
  pc_out mar_in pc_inc
  mem_out mar_in
  mem_out t_in
  left_a right_t add alu_out a_in zero_in carry_in -> fetch
instruction add_b 0x16: left_a right_b add alu_out a_in zero_in carry_in -> fetch
instruction adc_i 0x17:
  pc_out mar_in pc_inc
  mem_out t_in
  left_a right_t adc alu_out a_in zero_in carry_in -> fetch
instruction adc_m 0x18:
  pc_out mar_in pc_inc
  mem_out mar_in
  mem_out t_in
  left_a right_t adc alu_out a_in zero_in carry_in -> fetch
instruction adc_b 0x19: left_a right_b adc alu_out a_in zero_in carry_in -> fetch
instruction sub_i 0x1a:
  pc_out mar_in pc_inc
  mem_out t_in
  left_a right_t sub alu_out a_in zero_in carry_in -> fetch
instruction sub_m 0x1b:
  pc_out mar_in pc_inc
  mem_out mar_in
  mem_out t_in
  left_a right_t sub alu_out a_in zero_in carry_in -> fetch
instruction sub_b 0x1c: left_a right_b sub alu_out a_in zero_in carry_in -> fetch
instruction cmp_i 0x1d:
  pc_out mar_in pc_inc
  mem_out t_in
  left_a right_t sub zero_in carry_in -> fetch
instruction cmp_m 0x1e:
  pc_out mar_in pc_inc
  mem_out mar_in
  mem_out t_in
  left_a right_t sub zero_in carry_in -> fetch
instruction cmp_b 0x1f: left_a right_b sub zero_in carry_in -> fetch
instruction and_i 0x20:
  pc_out mar_in pc_inc
  mem_out t_in
  left_a right_t and alu_out a_in zero_in -> fetch
instruction and_m 0x21:
  pc_out mar_in pc_inc
  mem_out mar_in
  mem_out t_in
  left_a right_t and alu_out a_in zero_in -> fetch
instruction and_b 0x22: left_a right_b and alu_out a_in zero_in -> fetch
instruction or_i 0x23:
  pc_out mar_in pc_inc
  mem_out t_in
  left_a right_t or alu_out a_in zero_in -> fetch
instruction or_m 0x24:
  pc_out mar_in pc_inc
  mem_out mar_in
  mem_out t_in
  left_a right_t or alu_out a_in zero_in -> fetch
instruction or_b 0x25: left_a right_b or alu_out a_in zero_in -> fetch
instruction xor_i 0x26:
  pc_out mar_in pc_inc
  mem_out t_in
  left_a right_t xor alu_out a_in zero_in -> fetch
instruction xor_m 0x27:
  pc_out mar_in pc_inc
  mem_out mar_in
  mem_out t_in
  left_a right_t xor alu_out a_in zero_in -> fetch
instruction xor_b 0x28: left_a right_b xor alu_out a_in zero_in -> fetch
instruction inca 0x29: left_a right_one add alu_out a_in zero_in -> fetch
instruction deca 0x2a: left_a right_one sub alu_out a_in zero_in -> fetch
instruction incb 0x2b: left_b right_one add alu_out b_in zero_in -> fetch
instruction decb 0x2c: left_b right_one sub alu_out b_in zero_in -> fetch
instruction incx 0x2d: left_x right_one add alu_out x_in zero_in -> fetch
instruction decx 0x2e: left_x right_one sub alu_out x_in zero_in -> fetch
instruction shl 0x2f: left_a shl alu_out a_in zero_in carry_in -> fetch
instruction shr 0x30: left_a shr alu_out a_in zero_in -> fetch

# The stack, which grows down from the top of memory
instruction pusha 0x31:
  sp_dec
  sp_out mar_in
  a_out mem_in -> fetch
instruction popa 0x32:
  sp_out mar_in sp_inc
  mem_out a_in -> fetch
instruction pushb 0x33:
  sp_dec
  sp_out mar_in
  b_out mem_in -> fetch
instruction popb 0x34:
  sp_out mar_in sp_inc
  mem_out b_in -> fetch
instruction call 0x35:
  pc_out mar_in pc_inc
  mem_out t_in sp_dec
  sp_out mar_in
  pc_out mem_in
  t_out pc_in -> fetch
instruction ret 0x36:
  sp_out mar_in sp_inc
  mem_out pc_in -> fetch

# Jumps
instruction jmp 0x37:
  pc_out mar_in pc_inc
jump:
  mem_out pc_in -> fetch
instruction jz 0x38:
  pc_out mar_in pc_inc -> jump if zero
  -> fetch
instruction jnz 0x39:
  pc_out mar_in pc_inc -> fetch if zero
  mem_out pc_in -> fetch
instruction jc 0x3a:
  pc_out mar_in pc_inc -> jump if carry
  -> fetch
instruction jnc 0x3b:
  pc_out mar_in pc_inc -> fetch if carry
  mem_out pc_in -> fetch
