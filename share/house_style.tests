expect style("# Island Ferries") == :heading("Island Ferries")
expect style("#1 is safety.") == :continuation("#1 is safety.")
expect style("[Interruption.]") == :event("[Interruption.]")
expect style("[Laughter.] I thought so. [Laughter.]") is :continuation(_)

expect style("Ms Okafor (Eastmere): I ask this: why?")
  == :speech("Ms Okafor (Eastmere)", "I ask this: why?")

expect style("The Minister for Transport (Mr al-Amin): No.") is :speech(_, "No.")
expect style("I say this to the Minister: resign.") is :continuation(_)

expect style("Ms van der Berg: No.") is :continuation(_)

expect style("Ms van der Berg: No: never.", has_label: true)
  == :speech("Ms van der Berg", "No: never.")

expect style("Ms Okafor:No.", has_label: true) == :speech("Ms Okafor", "No.")
expect style("Ms Okafor:", has_label: true) == :speech("Ms Okafor", "")

test label_of {
  "Ms van der Berg: No: never." => "Ms van der Berg"
  "Ms Okafor:"                  => "Ms Okafor"
  "Ms Okafor"                   => none
  "# Ferries: Second Reading"   => none
  "[Members: Hear, hear.]"      => none
}

expect label_of("{"é".repeat(101)}: No.") is not none and label_of("{"é".repeat(102)}: No.") is none
