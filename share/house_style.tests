fn with_no_roll(paragraph: Str) -> Styled { style(paragraph, _ => false) }

fn with_roll(paragraph: Str) -> Styled {
  style(paragraph, typed => typed == "Ms Okafor" or typed == "Ms van der Berg")
}

expect with_no_roll("# Island Ferries") == :heading("Island Ferries")
expect with_no_roll("#1 is safety.") == :continuation("#1 is safety.")
expect with_no_roll("[Interruption.]") == :event("[Interruption.]")
expect with_no_roll("[Laughter.] I thought so. [Laughter.]") is :continuation(_)

expect with_no_roll("Ms Okafor (Eastmere): I ask this: why?")
  == :speech("Ms Okafor (Eastmere)", "I ask this: why?")

expect with_no_roll("The Minister for Transport (Mr al-Amin): No.") is :speech(_, "No.")
expect with_no_roll("I say this to the Minister: resign.") is :continuation(_)

expect with_no_roll("Ms van der Berg: No.") is :continuation(_)

expect with_roll("Ms van der Berg: No: never.") == :speech("Ms van der Berg", "No: never.")

expect with_roll("Ms Okafor:No.") == :speech("Ms Okafor", "No.")
expect with_roll("Ms Okafor:") == :speech("Ms Okafor", "")

expect with_roll("Ms Okafor:Ms Reyes: No.") == :speech("Ms Okafor", "Ms Reyes: No.")
expect with_roll("Dr Roy:Ms Reyes: No.") == :speech("Dr Roy:Ms Reyes", "No.")
expect with_roll("{"É".repeat(102)}: No.") == :speech("É".repeat(102), "No.")

test label_of {
  "Ms van der Berg: No: never." => "Ms van der Berg"
  "Ms Okafor:"                  => "Ms Okafor"
  "Ms Okafor"                   => none
  "# Ferries: Second Reading"   => none
  "[Members: Hear, hear.]"      => none
}

expect label_of("{"é".repeat(101)}: No.") is not none and label_of("{"é".repeat(102)}: No.") is none
