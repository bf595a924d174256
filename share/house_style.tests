expect style("# Island Ferries") == :heading("Island Ferries")
expect style("#1 is safety.") == :continuation("#1 is safety.")
expect style("[Interruption.]") == :event("[Interruption.]")
expect style("[Laughter.] I thought so. [Laughter.]") is :continuation(_)

expect style("Ms Okafor (Eastmere): I ask this: why?")
  == :speech("Ms Okafor (Eastmere)", "I ask this: why?")

expect style("The Minister for Transport (Mr al-Amin): No.") is :speech(_, "No.")
expect style("I say this to the Minister: resign.") is :continuation(_)
