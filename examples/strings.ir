# `right` isn't registered, so it's unsafe to use once the new string has been allocated.
function concat(ptr left, ptr right) {
  ptr result
  int size
entry:
  size = left.size + right.size
  register left
  result = call allocate(size)
  unregister left
  branch result to fill, done
fill:
  call copy_bytes(result, left, right)
  goto done
done:
  return result
}

# There's no hazard here: `text` is overwritten each time around, and `part` is registered.
function repeat(ptr part, int count) {
  ptr text
entry:
  register part
  text = part
  goto test
test:
  branch count > 1 to more, done
more:
  text = call concat(text, part)
  count = count - 1
  goto test
done:
  unregister part
  return text
}
