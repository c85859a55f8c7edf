# Which Bus Trip Was That

A UDP server that assigns a fare tap to its trip and stop from vehicle records.
