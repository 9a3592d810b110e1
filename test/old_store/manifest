crew store 1
	¯˜º‚î_é¢SRvkû”»Ðƒ­B‡«üúØÉeNŽ‰@ƒ­B‡«üúý"I¶†@