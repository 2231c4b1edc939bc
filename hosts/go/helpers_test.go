// The helpers that the test files share: requests, then planners, then ways to call Allocate and to
// judge what it returns. Any other helper is in the only file that uses it.

package fairloads_test

import (
	"context"
	"errors"
	"fmt"
	"math"
	"math/rand/v2"
	"net"
	"net/url"
	"os"
	"slices"
	"strconv"
	"syscall"
	"testing"

	. "fairloads"
)

// Each is its name, residents, capacity, stored, requested and earlier shortfall.
var (
	vyasarpadi = Neighborhood{"Vyasarpadi", 1800, 30000, 0, 45000, 18000}
	velachery  = Neighborhood{"Velachery", 1000, 80000, 6000, 25000, 0}
	oldWard    = Neighborhood{"Old", 900, 200000, 54000, 36000, 900000}
	newWard    = Neighborhood{"New", 900, 90000, 0, 36000, 0}
	dryWard    = Neighborhood{"Dry", 1800, 180000, 0, 90000, 81000}
	wardJ      = Neighborhood{"J", 900, 90000, 1000, 36000, 0}
	wardK      = Neighborhood{"K", 1 << 62, 90000, 0, 9000, 0}
	wardM      = Neighborhood{"M", 900, 90000, 9500, 36000, 0}
)

// wardOf is dry, asks for 50 liters per resident, and can store twice that.
func wardOf(residents int64) Neighborhood {
	return Neighborhood{Residents: residents, CapacityLiters: 100 * residents, RequestedLiters: 50 * residents}
}

// wards are all alike, with 1,800 residents, so each asks for ten loads.
func wards(count int) []Neighborhood { return slices.Repeat([]Neighborhood{wardOf(1800)}, count) }

func dry(name string, residents, requested int64) Neighborhood {
	return Neighborhood{Name: name, Residents: residents, CapacityLiters: 1000, RequestedLiters: requested}
}

func twoWards() Request {
	return Request{LoadLiters: 10, Neighborhoods: []Neighborhood{dry("a", 100, 100), dry("b", 300, 100)}}
}

// tankersFor asks for loads of 9,000 liters.
func tankersFor(neighborhoods ...Neighborhood) Request {
	return Request{LoadLiters: 9000, Neighborhoods: neighborhoods}
}

func thePair() Request { return tankersFor(vyasarpadi, velachery) }

// This is what the pair carry forward from a day with no plan.
var thePairsShortfalls = []Shortfall{{"Vyasarpadi", 63000, 0}, {"Velachery", 25000, 0}}

// withLifeline asks for loads of 9,000 liters, with a lifeline of this many liters per resident.
func withLifeline(liters int64, neighborhoods ...Neighborhood) Request {
	request := tankersFor(neighborhoods...)
	request.LifelineLitersPerResident = liters
	return request
}

// withLimit asks for loads of 9,000 liters and a lifeline of 20, in at most this many checks.
func withLimit(checks int64, neighborhoods ...Neighborhood) Request {
	request := withLifeline(20, neighborhoods...)
	request.CheckLimit = checks
	return request
}

// These are the checks of a whole search for Old and New, with a fleet of 5.
var sixChecks = [][]int64{{16, 4}, {0, 2}, {4, 2}, {2, 2}, {3, 2}, {3, 3}}

// saidapets has a neighborhood with Saidapet's figures for each name. Its tanks hold two loads.
func saidapets(names ...string) Request {
	request := tankersFor()
	for _, name := range names {
		request.Neighborhoods = append(request.Neighborhoods, Neighborhood{name, 350, 20000, 0, 18000, 0})
	}
	return request
}

// city has this many neighborhoods, which each want about this many loads.
func city(size int, loads int64) Request {
	random := rand.New(rand.NewPCG(1, 2))
	request := Request{LoadLiters: 9000}
	for range size {
		liters := loads * request.LoadLiters
		request.Neighborhoods = append(request.Neighborhoods, Neighborhood{
			Residents:       liters/100 + random.Int64N(liters/20),
			CapacityLiters:  2 * liters,
			StoredLiters:    random.Int64N(liters),
			RequestedLiters: liters/2 + random.Int64N(liters),
			ShortfallLiters: random.Int64N(liters / 4),
		})
	}
	return request
}

// closeTown has loads of this many bits. Its figures are all near a whole number of loads, and its
// neighborhoods are nearly the same size, so one liter or one resident often decides the plan.
func closeTown(random *rand.Rand, bits int) Request {
	figure := func(bits int) int64 { return 1<<(bits-1) + random.Int64N(1<<(bits-1)) }
	request, residents := Request{LoadLiters: figure(bits)}, figure(1+random.IntN(62))
	liters := func() int64 { return max(random.Int64N(4)*request.LoadLiters+random.Int64N(3)-1, 0) }
	for i := range random.IntN(7) {
		stored := liters()
		request.Neighborhoods = append(request.Neighborhoods, Neighborhood{
			Name:            strconv.Itoa(i),
			Residents:       residents + random.Int64N(3),
			CapacityLiters:  stored + liters(),
			StoredLiters:    stored,
			RequestedLiters: liters(),
			ShortfallLiters: liters(),
		})
	}
	return request
}

// closeLifeline is none for a quarter of towns. For the rest, it's as near as it can be to a whole
// number of loads for the first neighborhood, or it's one liter per resident more.
func closeLifeline(random *rand.Rand, town Request) int64 {
	if len(town.Neighborhoods) == 0 || random.IntN(4) == 0 {
		return 0
	}
	residents := town.Neighborhoods[0].Residents
	lifeline := (1+random.Int64N(4))*town.LoadLiters/residents + random.Int64N(2)
	return min(lifeline, math.MaxInt64/(residents+2)) // No other has over two more residents.
}

func total(loads []int64) (sum int64) {
	for _, n := range loads {
		sum += n
	}
	return sum
}

// fleet is a planner that can deliver any set of up to this many loads.
func fleet(trips int64) Planner {
	return func(_ context.Context, loads []int64) (Verdict, error) {
		if total(loads) > trips {
			return Undeliverable, nil
		}
		return Deliverable, nil
	}
}

// always gives this answer, whatever it's asked.
func always(verdict Verdict, err error) Planner {
	return func(context.Context, []int64) (Verdict, error) { return verdict, err }
}

func failsWith(reason error) Planner { return always(0, reason) }

// unless gives this verdict on every set with a load for one neighborhood, and asks others about the rest.
func unless(index int, verdict Verdict, others Planner) Planner {
	return func(ctx context.Context, loads []int64) (Verdict, error) {
		if loads[index] > 0 {
			return verdict, nil
		}
		return others(ctx, loads)
	}
}

// slowPast confirms up to this many loads, and leaves any larger set to slow.
func slowPast(trips int64, slow Planner) Planner {
	return func(ctx context.Context, loads []int64) (Verdict, error) {
		if total(loads) > trips {
			return slow(ctx, loads)
		}
		return Deliverable, nil
	}
}

// untilOneYes asks first until it has confirmed a set, and then asks next. It's for one call of Allocate.
func untilOneYes(first, next Planner) Planner {
	current := first
	return func(ctx context.Context, loads []int64) (Verdict, error) {
		verdict, err := current(ctx, loads)
		if verdict == Deliverable {
			current = next
		}
		return verdict, err
	}
}

// exceptAt gives the check with this number to odd, and the rest to usual. It's for one call of Allocate.
func exceptAt(check int, odd, usual Planner) Planner {
	checks := 0
	return func(ctx context.Context, loads []int64) (Verdict, error) {
		if checks++; checks == check {
			return odd(ctx, loads)
		}
		return usual(ctx, loads)
	}
}

var errDown = errors.New("connection refused")

// httpError is what an http.Client returns when its request fails for this reason.
func httpError(reason error) error {
	return &url.Error{Op: "Post", URL: "/routes", Err: reason}
}

// everyWrapping returns the cause as it is, and inside every nesting of up to this many wrappers.
func everyWrapping(cause error, depth int) []error {
	all := []error{cause}
	if depth == 0 {
		return all
	}
	cleanup := &os.PathError{Op: "remove", Path: "routes.tmp", Err: syscall.ENOENT}
	for _, err := range everyWrapping(cause, depth-1) {
		all = append(all,
			fmt.Errorf("solver: %w", err),
			httpError(err),
			&net.OpError{Op: "read", Net: "tcp", Err: err},
			&os.PathError{Op: "read", Path: "solver", Err: err},
			os.NewSyscallError("read", err),
			errors.Join(cleanup, err),
			errors.Join(err, cleanup),
		)
	}
	return all
}

// allocateAndList is Allocate, and also returns each set that the planner was asked about.
func allocateAndList(ctx context.Context, request Request, planner Planner) (plan Plan, asked [][]int64, err error) {
	plan, err = Allocate(ctx, request, func(ctx context.Context, loads []int64) (Verdict, error) {
		asked = append(asked, slices.Clone(loads))
		return planner(ctx, loads)
	})
	return plan, asked, err
}

// passDay returns a day's loads, and makes the request the next day's. Each neighborhood uses up to
// as much water as it asks for, and carries its shortfall forward.
func passDay(t *testing.T, request *Request, planner Planner) []int64 {
	t.Helper()
	plan, err := Allocate(t.Context(), *request, planner)
	if err != nil {
		t.Fatalf("got %v and error %v", plan, err)
	}
	for i, share := range plan {
		n := &request.Neighborhoods[i]
		n.StoredLiters = max(n.StoredLiters+share.Loads*request.LoadLiters-n.RequestedLiters, 0)
		n.ShortfallLiters = share.ShortfallLiters
	}
	return plan.Loads()
}

// everyOutcome has a call of Allocate for each way that it can end. Their checks all call inCheck.
func everyOutcome(t *testing.T, inCheck func()) map[string]func() {
	canceled, cancel := context.WithCancel(t.Context())
	cancel()
	bad := twoWards()
	bad.Neighborhoods[1].Residents = 0
	panics := func(context.Context, []int64) (Verdict, error) { panic("flat tire") }
	allocate := func(ctx context.Context, request Request, planner Planner) {
		Allocate(ctx, request, func(ctx context.Context, loads []int64) (Verdict, error) {
			inCheck()
			return planner(ctx, loads)
		})
	}

	return map[string]func(){
		"with a plan":        func() { allocate(t.Context(), twoWards(), fleet(8)) },
		"with an empty plan": func() { allocate(t.Context(), Request{LoadLiters: 10}, fleet(8)) },
		"with no plan":       func() { allocate(t.Context(), twoWards(), fleet(-1)) },
		"with bad figures":   func() { allocate(t.Context(), bad, fleet(8)) },
		"with a name twice":  func() { allocate(t.Context(), saidapets("a", "a"), fleet(8)) },
		"canceled":           func() { allocate(canceled, twoWards(), fleet(8)) },
		"when a check fails": func() { allocate(t.Context(), twoWards(), failsWith(errDown)) },
		"when a check panics": func() {
			defer func() { recover() }()
			allocate(t.Context(), twoWards(), panics)
		},
	}
}

func expectPlan(t *testing.T, got Plan, err error, want Plan) {
	t.Helper()
	if err != nil || !slices.Equal(got, want) {
		t.Errorf("got %v and error %v, want %v", got, err, want)
	}
}

// expectNoPlan expects nothing to be confirmed, for this cause, and these shortfalls in the error.
func expectNoPlan(t *testing.T, plan Plan, err, cause error, want []Shortfall) {
	t.Helper()
	if plan != nil || !errors.Is(err, ErrNothingConfirmed) || !errors.Is(err, cause) {
		t.Errorf("got %v and error %v, want no plan and %v", plan, err, cause)
	}
	if got := Shortfalls(err); !slices.Equal(got, want) {
		t.Errorf("got the shortfalls %v, want %v", got, want)
	}
}

// expectBadRequest expects this message before any check, with no plan and no shortfalls.
func expectBadRequest(t *testing.T, request Request, message string) {
	t.Helper()
	plan, asked, err := allocateAndList(t.Context(), request, always(Deliverable, nil))
	if !errors.Is(err, ErrBadRequest) || errors.Is(err, ErrNothingConfirmed) || err.Error() != "fairloads: bad request: "+message {
		t.Fatalf("got %v and error %v, want the error %s", plan, err, message)
	}
	if len(asked) != 0 || plan != nil || Shortfalls(err) != nil {
		t.Fatalf("%v: got %v and the shortfalls %v, after %d checks", err, plan, Shortfalls(err), len(asked))
	}
}

func expectChecks(t *testing.T, got, want [][]int64) {
	t.Helper()
	if !slices.EqualFunc(got, want, slices.Equal) {
		t.Fatalf("got the checks %v, want %v", got, want)
	}
}

// expectDailyLoads passes a day for each of these totals, and expects that many loads and no error.
func expectDailyLoads(t *testing.T, request *Request, planner Planner, want ...int64) {
	t.Helper()
	var got []int64
	for range want {
		got = append(got, total(passDay(t, request, planner)))
	}
	if !slices.Equal(got, want) {
		t.Errorf("got %v loads a day, want %v", got, want)
	}
}
