.buttons { --gap: .4rem }
