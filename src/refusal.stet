// Why a request was refused. The client gets "ERR", the case's name and its message.
pub table Refusal | message: Str {
  unknown_command | "there's no such command"
  bad_arguments   | "that command takes other arguments"
  not_text        | "a line must be UTF-8"
}
