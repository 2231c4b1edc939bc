package fairloads_test

import (
	"bytes"
	"io/fs"
	"os"
	"os/exec"
	"path/filepath"
	"strings"
	"testing"
)

func must(t *testing.T, err error) {
	t.Helper()
	if err != nil {
		t.Fatal(err)
	}
}

// readmeBlock returns README.md's first block of code in this language.
func readmeBlock(t *testing.T, language string) string {
	t.Helper()
	readme, err := os.ReadFile("../../README.md")
	must(t, err)
	_, rest, _ := strings.Cut(string(readme), "```"+language+"\n")
	block, _, ok := strings.Cut(rest, "```")
	if !ok {
		t.Fatalf("README.md has no %s block", language)
	}
	return block
}

// runGo runs the go command in this module, and returns what it printed.
func runGo(t *testing.T, module string, args ...string) string {
	t.Helper()
	var complaints strings.Builder
	command := exec.CommandContext(t.Context(), "go", args...)
	command.Dir, command.Stderr = module, &complaints
	output, err := command.Output()
	if err != nil {
		t.Fatalf("go %v: %v\n%s", args, err, &complaints)
	}
	return string(output)
}

// vendoredExample makes a module of README.md's example, and returns its folder. The copy of this
// package that it was vendored from is gone.
func vendoredExample(t *testing.T) string {
	t.Helper()
	original, module := t.TempDir(), t.TempDir()
	must(t, os.CopyFS(original, os.DirFS(".")))
	must(t, os.WriteFile(filepath.Join(module, "main.go"), []byte(readmeBlock(t, "go")), 0o666))
	runGo(t, module, "mod", "init", "example")
	runGo(t, module, "mod", "edit", "-require", "fairloads@v0.0.0", "-replace", "fairloads="+original)
	runGo(t, module, "mod", "vendor")
	must(t, os.RemoveAll(original))
	return module
}

func TestTheReadmesExampleRunsFromAVendoredCopyAlone(t *testing.T) {
	got := runGo(t, vendoredExample(t), "run", "-mod=vendor", ".")
	if want := readmeBlock(t, "text"); got != want {
		t.Errorf("it printed %q, want %q", got, want)
	}
}

// Another compiler, or other flags, may need a file that this machine's build doesn't.
func TestAVendoredCopyHasAllOfTheBuiltLibrary(t *testing.T) {
	vendored := filepath.Join(vendoredExample(t), "vendor", "fairloads")
	must(t, filepath.WalkDir("lib", func(path string, entry fs.DirEntry, err error) error {
		if err != nil || entry.IsDir() {
			return err
		}
		want, err := os.ReadFile(path)
		must(t, err)
		if got, err := os.ReadFile(filepath.Join(vendored, path)); err != nil || !bytes.Equal(got, want) {
			t.Errorf("%s wasn't vendored", path)
		}
		return nil
	}))
}
