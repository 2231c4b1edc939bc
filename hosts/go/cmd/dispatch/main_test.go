package main

func Example() {
	main()
	// Output:
	// Day 1          Loads  Shortfall  Lifeline gap  Why no more
	// Vyasarpadi         6     9000 L           0 L  refused by the planner
	// Triplicane         3     8000 L           0 L  refused by the planner
	// Kannagi Nagar      3    23000 L       11000 L  storage full
	// Velachery          0    25000 L           0 L  refused by the planner
	// Saidapet           1        0 L           0 L  request met
	//
	// Day 2          Loads  Shortfall  Lifeline gap  Why no more
	// Vyasarpadi         3    27000 L           0 L  refused by the planner
	// Triplicane         3    16000 L        1000 L  refused by the planner
	// Kannagi Nagar      3    46000 L       13000 L  storage full
	// Velachery          3    23000 L           0 L  refused by the planner
	// Saidapet           1        0 L           0 L  request met
	//
	// Day 3          Loads  Shortfall  Lifeline gap  Why no more
	// Vyasarpadi         4    36000 L           0 L  refused by the planner
	// Triplicane         3    24000 L        1000 L  refused by the planner
	// Kannagi Nagar      3    69000 L       13000 L  storage full
	// Velachery          2    30000 L           0 L  refused by the planner
	// Saidapet           1        0 L           0 L  request met
}
