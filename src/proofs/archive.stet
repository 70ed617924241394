part of archive

proof fn one_more_line(file: [u8], line: [u8]) {
  require file.size == 0 or file[file.size - 1] == '\n'
  require not line.has('\n'), not line.has('\r')
  decreases file.size
  claim (file + line + "\n").line_list() == file.line_list() + [line]

  longer = file + line + "\n"
  if file.size == 0 {
    prove longer.find_or_end('\n') == line.size
  } else {
    end = file.find_or_end('\n')
    prove longer.find_or_end('\n') == end
    prove longer[end + 1..] == file[end + 1..] + line + "\n"
    one_more_line(file[end + 1..], line)
  }
}
