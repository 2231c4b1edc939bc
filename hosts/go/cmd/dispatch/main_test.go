package main

func Example() {
	main()
	// Output:
	// Day 1          Loads  Shortfall  Why no more
	// Vyasarpadi         6     9000 L  refused by the planner
	// Triplicane         3     8000 L  refused by the planner
	// Kannagi Nagar      3    23000 L  storage full
	// Velachery          0    25000 L  refused by the planner
	// Saidapet           1        0 L  request met
	//
	// Day 2          Loads  Shortfall  Why no more
	// Vyasarpadi         2    36000 L  refused by the planner
	// Triplicane         3    16000 L  refused by the planner
	// Kannagi Nagar      3    46000 L  storage full
	// Velachery          4    14000 L  refused by the planner
	// Saidapet           1        0 L  request met
	//
	// Day 3          Loads  Shortfall  Why no more
	// Vyasarpadi         5    36000 L  refused by the planner
	// Triplicane         3    24000 L  refused by the planner
	// Kannagi Nagar      3    69000 L  storage full
	// Velachery          1    30000 L  refused by the planner
	// Saidapet           1        0 L  request met
}
