part of archive

proof fn one_more_line(file: [u8], line: [u8]) {
  require file.size == 0 or file[file.size - 1] == '\n'
  require not line.has('\n'), not line.has('\r')
  decreases file.size
  claim (file + line + "\n").line_list() == file.line_list() + [line]

  if file.size > 0 {
    end = file.find_or_end('\n')
    one_more_line(file[end + 1..], line)
  }
}
