м1ш╬UQ─Щ╥╧ы■╟Ч9tz}─└q/W'÷S├┘╓Но