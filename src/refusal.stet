// Why a command was refused. The client gets "ERR" and the case's name.
pub type Refusal =
  | bad_line      // It isn't a command that this client can send, or has the wrong number of words.
  | bad_name      // A word isn't a valid name.
  | denied        // The token, code or key is wrong.
  | try_later     // This address has sent too many wrong tokens.
  | repeated      // The same name or room is listed twice.
  | too_many      // It would go over a limit.
  | lesson_open   // The teacher already has a lesson.
  | no_lesson     // The teacher has no lesson.
  | name_taken    // A pupil of that name is already on one of that school's devices.
  | no_school     // No school of that name is linked.
  | no_device     // The lesson has no device with that number, or it was removed.
  | no_room       // The lesson has had no room with that number, or it has to be open and isn't.
  | wrong_phase   // It's too early or too late in the lesson for that.
  | not_studied   // The device wasn't given that part, or an added pupil would pass for an expert.
  | bad_text      // A message is blank, or has a character that could disturb a screen.
  | full          // The relay is short of memory.
  | not_ready     // Someone who is connected is still studying.
  | student_away  // Someone who is away was still studying.
  | unheard       // An expert is overdue, or nobody in the room to merge into is responsive.
