// Writes the survey that the program is timed on: a blade of 80 m and 400,000 triangles beside its
// tower, and 164 JPEGs of 20 megapixels from four sides.
//
//	go run bench/make_survey.go FOLDER
//
// The photos take 1.2 GB, so choose a folder outside the project.
package main

import (
	"bufio"
	"fmt"
	"image"
	"image/jpeg"
	"math"
	"math/rand"
	"os"
	"sync"
)

const (
	stations, around = 1000, 200
	width, height    = 5472, 3648
	grain            = 3.75
)

type vector [3]float64

func (a vector) minus(b vector) vector { return vector{a[0] - b[0], a[1] - b[1], a[2] - b[2]} }
func (a vector) dot(b vector) float64  { return a[0]*b[0] + a[1]*b[1] + a[2]*b[2] }
func (a vector) cross(b vector) vector {
	return vector{a[1]*b[2] - a[2]*b[1], a[2]*b[0] - a[0]*b[2], a[0]*b[1] - a[1]*b[0]}
}

type pose struct {
	name              string
	eye               vector
	yaw, pitch, focal float64
}

var vertices []vector
var triangles [][3]int

// The blade lies along x. It's round at the root, and then a twisted airfoil with a hollow side.
func surface(along, turn float64) vector {
	blend := math.Min(along/0.18, 1)
	blend = blend * blend * (3 - 2*blend)
	chord := 3.2*(1-blend) + blend*(5.6-4.9*math.Max(along-0.18, 0)/0.82)
	angle := 2 * math.Pi * turn
	back := (1 + math.Cos(angle)) / 2
	thickness := (1 - blend) + blend*(0.42-0.24*along)*(1.25-1.1*back)
	y := chord * (thickness*math.Sin(angle)/2 + blend*0.16*back*back*(1-back))
	z := chord * (back - 0.5 + 0.15*blend)
	sin, cos := math.Sincos(0.25 * (1 - along) * (1 - along))
	return vector{80 * along, y*cos - z*sin + 3*along*along, 100 + y*sin + z*cos}
}

func writeModel(path string) {
	file, _ := os.Create(path)
	out := bufio.NewWriter(file)
	add := func(point vector) {
		vertices = append(vertices, point)
		fmt.Fprintf(out, "v %.6f %.6f %.6f\n", point[0], point[1], point[2])
	}
	for i := 0; i <= stations; i++ {
		along, arcs := float64(i)/stations, []float64{0}
		for j := 0; j <= around; j++ {
			add(surface(along, float64(j)/around))
			if j > 0 {
				step := vertices[len(vertices)-1].minus(vertices[len(vertices)-2])
				arcs = append(arcs, arcs[j-1]+math.Sqrt(step.dot(step)))
			}
		}
		for _, arc := range arcs {
			fmt.Fprintf(out, "vt %.6f %.6f\n", along, 0.5+(arc-arcs[around]/2)/13)
		}
	}
	quad := func(format string, a, b, c, d int) {
		for _, t := range [][3]int{{a, b, c}, {a, c, d}} {
			triangles = append(triangles, t)
			fmt.Fprintf(out, format, t[0]+1, t[1]+1, t[2]+1)
		}
	}
	for i := 0; i < stations; i++ {
		for j := 0; j < around; j++ {
			at := i*(around+1) + j
			quad("f %[1]d/%[1]d %[2]d/%[2]d %[3]d/%[3]d\n", at, at+around+1, at+around+2, at+1)
		}
	}
	for j := 0; j <= 64; j++ {
		sin, cos := math.Sincos(2 * math.Pi * float64(j) / 64)
		add(vector{0.5 + 3*cos, -4.5 + 3*sin, 0})
		add(vector{0.5 + 2*cos, -4.5 + 2*sin, 101})
		if at := len(vertices) - 4; j > 0 {
			quad("f %d %d %d\n", at, at+2, at+3, at+1)
		}
	}
	out.Flush()
	file.Close()
}

// Draws the model, with stains, in front of a cloudy sky, and adds grain.
func photograph(camera pose, random *rand.Rand) image.Image {
	sinYaw, cosYaw := math.Sincos(camera.yaw * math.Pi / 180)
	sinPitch, cosPitch := math.Sincos(camera.pitch * math.Pi / 180)
	forward, right := vector{sinYaw * cosPitch, cosYaw * cosPitch, sinPitch}, vector{cosYaw, -sinYaw, 0}
	down := forward.cross(right)
	nearest, shades := make([]float32, width*height), make([]float32, width*height)
	for _, t := range triangles {
		var p [3]vector
		for i, vertex := range t {
			offset := vertices[vertex].minus(camera.eye)
			near := 1 / offset.dot(forward)
			p[i] = vector{width/2 + camera.focal*near*offset.dot(right), height/2 + camera.focal*near*offset.dot(down), near}
		}
		if min(p[0][2], p[1][2], p[2][2]) <= 0 {
			continue
		}
		corner := vertices[t[0]]
		normal := vertices[t[1]].minus(corner).cross(vertices[t[2]].minus(corner))
		shade := 185 + 35*normal.dot(vector{0.2, -0.5, 0.8})/math.Sqrt(normal.dot(normal)) +
			9*math.Sin(corner[0]*3)*math.Sin(corner[2]*5)
		side := func(a, b vector, x, y float64) float64 { return (b[0]-a[0])*(y-a[1]) - (b[1]-a[1])*(x-a[0]) }
		area := side(p[0], p[1], p[2][0], p[2][1])
		left, end := int(max(min(p[0][0], p[1][0], p[2][0]), 0)), int(min(max(p[0][0], p[1][0], p[2][0])+1, width))
		for y := int(max(min(p[0][1], p[1][1], p[2][1]), 0)); y < int(min(max(p[0][1], p[1][1], p[2][1])+1, height)); y++ {
			for x := left; x < end; x++ {
				a, b := side(p[1], p[2], float64(x), float64(y))/area, side(p[2], p[0], float64(x), float64(y))/area
				near := float32(a*p[0][2] + b*p[1][2] + (1-a-b)*p[2][2])
				if a >= 0 && b >= 0 && a+b <= 1 && near > nearest[y*width+x] {
					nearest[y*width+x], shades[y*width+x] = near, float32(shade)
				}
			}
		}
	}
	photo := image.NewRGBA(image.Rect(0, 0, width, height))
	for i, shade := range shades {
		color := vector{float64(shade), float64(shade) + 2, float64(shade) + 3}
		if shade == 0 {
			cloud := 25 * math.Sin(float64(i%width)/700+camera.eye[0]) * math.Sin(float64(i/width)/400)
			color = vector{130 + cloud, 165 + cloud*0.7, 215 + cloud*0.3}
		}
		speck := random.NormFloat64() * grain
		for c, level := range color {
			photo.Pix[4*i+c] = uint8(min(max(level+speck+random.NormFloat64()*grain*0.7, 0), 255))
		}
	}
	return photo
}

func main() {
	folder := os.Args[1]
	os.MkdirAll(folder+"/photos", 0o755)
	writeModel(folder + "/blade.obj")

	random, list := rand.New(rand.NewSource(1)), "photo,x,y,z,yaw,pitch,roll,focal\n"
	var photos sync.WaitGroup
	slots := make(chan bool, 4)
	for pass, from := range []vector{{0, -1, 0}, {0, 0.05, 1}, {0, 1, 0}, {0, 0.05, -1}} {
		for stop := 0; stop <= 40; stop++ {
			x, reach := 2*float64(stop), 7+2*random.Float64()
			camera := pose{
				name:  fmt.Sprintf("%d-%02d.jpg", pass, stop),
				eye:   vector{x + random.NormFloat64()*0.15, 3*x*x/6400 + from[1]*reach, 100 + from[2]*reach},
				yaw:   math.Atan2(0, -from[1])*180/math.Pi + random.NormFloat64()*2,
				pitch: math.Atan2(-from[2], math.Abs(from[1]))*180/math.Pi + random.NormFloat64(),
				focal: 5500 + random.NormFloat64()*5,
			}
			list += fmt.Sprintf("%s,%.4f,%.4f,%.4f,%.3f,%.3f,0,%.1f\n", camera.name,
				camera.eye[0], camera.eye[1], camera.eye[2], camera.yaw, camera.pitch, camera.focal)
			seed := random.Int63()
			photos.Add(1)
			slots <- true
			go func() {
				file, _ := os.Create(folder + "/photos/" + camera.name)
				jpeg.Encode(file, photograph(camera, rand.New(rand.NewSource(seed))), &jpeg.Options{Quality: 95})
				file.Close()
				<-slots
				photos.Done()
			}()
		}
	}
	photos.Wait()
	os.WriteFile(folder+"/cameras.csv", []byte(list), 0o644)
}
