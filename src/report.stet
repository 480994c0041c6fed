// What a command that ran to its end has to tell the user. Any problem makes the exit code 1.
pub data Report { lines: List<Text> = [], problems: List<Text> = [] }
