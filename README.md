# Island Hopper Airlines

An HTTP game in which each player runs an airline of three small planes between the Greek islands.
