collector collect_garbage
nogc copy_bytes, free_space, take_space

function allocate(int size) {
  ptr object
  int room
entry:
  room = call free_space()
  branch room < size to full, take
full:
  call collect_garbage()
  goto take
take:
  object = call take_space(size)
  return object
}
