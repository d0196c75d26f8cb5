3 iced wire
